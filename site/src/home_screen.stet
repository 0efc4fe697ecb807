// The first screen is a student's. A teacher goes on from it to the check.
import router
import ../../src/account
import ../../src/own_loans
import ./layout { Shell }
import ./student_home { StudentHome }

view HomeScreen() at "/" in Shell {
  live me = await Server.account.me()
  live standing = await Server.own_loans.show()

  task go_to_check {
    run while @me.role is not :student

    router.replace("/check")
  }

  if @me.role is :student { <StudentHome standing={@standing}/> }
}
