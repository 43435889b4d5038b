// What a visitor sees.
import icons { Icon }
import ./promises { Promises }
import ./sign_in { SignInForm }

pub view Welcome() {
  <main class="welcome">
    <div class="pitch">
      <p class="name"><Icon name={icons.door_open}/>"Roommates"</p>
      <h1>"Find someone you can really live with."</h1>
      <p class="muted">
        "Say how you live, rank the classmates you like, and the housing office does the rest."
      </p>
    </div>
    <div class="door"><SignInForm/></div>
    <Promises/>
  </main>
}
