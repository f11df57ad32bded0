// What a visitor sees in place of any screen.
import icons { Icon }
import ./sign_in { SignInForm }

pub view Welcome() {
  <main class="welcome">
    <div class="stack">
      <p class="name"><Icon name={icons.microscope}/>"Which Sample Next"</p>
      <p class="pitch">"Pin down each boundary, one sample at a time."</p>
      <p class="muted">
        "List your well's samples, see the depths between which each change of age must lie, and order the one that narrows it most."
      </p>
      <div class="core" aria-hidden="true">
        <span class="younger">"Paleocene"</span>
        <span class="unknown"><Icon name={icons.crosshair}/></span>
        <span class="older">"Cretaceous"</span>
      </div>
    </div>
    <SignInForm/>
  </main>
}
