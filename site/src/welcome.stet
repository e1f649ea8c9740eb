// What a visitor sees.
import ./sign_in { SignInForm }

pub view Welcome() {
  <main class="welcome">
    <div class="pitch">
      <svg viewBox="0 0 400 80" aria-hidden="true">
        <path d="M0 40h70l5-4 5 8 5-6 5 2h22l6-22 7 48 7-62 8 72 7-58 7 40 7-30 7 22 7-16 7 10 7-4h70l5-12 6 26 6-22 6 12 5-4h113"/>
      </svg>
      <h1>"Is that still current?"</h1>
      <p class="example">"Magnitude " <del>"5.8"</del> " " <del>"6.1"</del> " " <ins>"6.3"</ins></p>
      <p>
        "Drills for the earthquake desk. Work through invented bulletins, go on air after each, and learn which of your facts had already been replaced."
      </p>
    </div>
    <SignInForm/>
  </main>
}
