import calls { Seen }
import test_tabs { css }
import server/scenarios { wait }
import ./board
import ./main { play }
import ./school { checked_school, record }
import ./settling

test "a number gives its borrower, who has reported it, and who had it before"
    with scenarios, test_tabs {
  play(() => {
    teacher = checked_school("Ann 12, Bo 11")
    circle = copy teacher.send(Server.board.show()).mixups.circles[0]
    teacher.send(Server.settling.accept(Seen.of(circle.links)))
    record(teacher, "Ann none, Di 12")

    tab = teacher.open_tab("/whose")
    tab.type("Calculator number", "#12")
    wait(1s)
    expect tab.texts(css(".owner strong")) == ["Ann"]
      and tab.texts(css(".holders strong")) == ["Di"]
    expect tab.texts(css(".history span, .history a"))
      == ["Kept #12 in place of #11", "Ann", "Borrowed #12", "Bo"]

    tab.type("Calculator number", "99")
    wait(1s)
    expect tab.texts(css(".card p")) == ["Nobody", "Nobody"] and not tab.is_visible("Its history")
  })
}
