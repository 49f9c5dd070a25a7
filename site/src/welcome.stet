// What a visitor sees: what the app is for, beside the form to sign in.
import icons { Icon }
import router
import ./sign_in { SignInForm }

pub view Welcome() {
  <main class="welcome">
    <div class="pitch">
      <Icon name={icons.bird} class="emblem"/>
      <h1>"At Least This Many Birds"</h1>
      <p>
        "Pool a morning's sightings into the number that must have been present, without counting a moving flock twice."
      </p>
      <Example/>
    </div>
    <div class="stack entry">
      if router.segments().first() == "join" {
        <p class="alert sign-in">
          "You've been invited to a count. Sign in or create an account to join it."
        </p>
      }
      <SignInForm/>
    </div>
  </main>
}

view Example() {
  <figure class="wide-only">
    <ul>
      <li class="counted"><span>"07:40"</span> "North hide" <b>"30 geese"</b></li>
      <li class="counted"><span>"07:42"</span> "Reed bed" <b>"12 geese"</b></li>
      <li><span>"08:15"</span> "The dam" <b>"35 geese"</b></li>
    </ul>
    <figcaption>
      "If a goose needs five minutes between posts, the first two flocks are different birds. The third may be the same ones again. So that's "
      <strong>"at least 42"</strong>
      ", though the reports add up to 77."
    </figcaption>
  </figure>
}
