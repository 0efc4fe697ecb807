// What a visitor sees.
import ./parts { Tag }
import ./sign_in { SignInForm }

pub view Welcome() {
  <main class="welcome">
    <div class="pitch stack">
      <p class="huge row" aria-hidden="true"><Tag number={17}/>"⇄"<Tag number={42}/></p>
      <h1>"Whose calculator is this?"</h1>
      <p>
        "Type in the number on the one in your bag, and we'll work out who should hand what to whom."
      </p>
      <p>"New here? Create an account with your school email address."</p>
    </div>
    <div class="door"><SignInForm/></div>
  </main>
}
