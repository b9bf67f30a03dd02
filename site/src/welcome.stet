// What a visitor sees: what the app is for, beside the sign-in form.
import icons { Icon }
import ../../share/wording { Wording }
import ./comparison { Comparison }
import ./sign_in { SignInForm }

pub view Welcome() {
  <main class="welcome">
    <div class="stack">
      <p class="name"><Icon name={icons.pilcrow}/>"Reread"</p>
      <h1>"Review only what changed."</h1>
      <p class="lead muted">
        "Approvals belong to paragraphs. When the author edits one, you go back to that one, and the rest stay approved."
      </p>
      <div class="wide-only">
        <Comparison
          before={Wording { text: "Staff may work remotely for up to two days a week." }}
          after={Wording { text: "Staff may work remotely for up to three days a week." }}
          has_objected={false}
        />
      </div>
    </div>
    <SignInForm/>
  </main>
}
