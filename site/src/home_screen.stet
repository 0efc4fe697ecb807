// The first screen.
import ../../src/own_loans
import ./layout { Shell }
import ./student_home { StudentHome }

view HomeScreen() at "/" in Shell {
  live standing = await Server.own_loans.show()

  <StudentHome standing={@standing}/>
}
