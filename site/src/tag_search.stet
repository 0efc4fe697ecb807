// Lets a loan table's search find a number as its tag is drawn, as in "#11".
//
// The search reads a row's fields, and not its cells. So each row has its tags as one more field,
// which a column brings into the search by `also_shows`.
import fields
import extra/data_table { Query }
import ../../share/limits
import ../../src/borrowers { Borrower }

pub data TaggedRow { student: Borrower, tags: Text }

pub TaggedRow is fields.Fields

pub helper tag_search(students: List<Borrower>, query: Query) {
  pub live rows = students.map(student => {
    tags = [student.issued, student.found].filter_map(number => some("#{try number}"))
    TaggedRow { student, tags: tags.join(" ") }
  })

  // A # with no number after it is part of a name, and would otherwise find every loan.
  live seeks_number =
    query.search_words().any(word => word.starts_with("#") and limits.read_number(word) is not none)

  pub live also_shows: List<Text> = if @seeks_number { ["tags"] } else { [] }
}
