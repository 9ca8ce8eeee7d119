// What a visitor sees: the idea of the game, beside the form for signing in.
import ./sign_in { SignInForm }

pub view Welcome() {
  <main class="welcome">
    <div class="stack">
      <p class="eyebrow">"For students of bertsolaritza"</p>
      <h1>"Rhymes nobody else found"</h1>
      <p class="lead">
        "Your teacher sets an ending and a theme. You gather words in secret, and each one earns a point for every classmate who missed it."
      </p>
      <ul class="list example" aria-label="An example, in a class of eight">
        <Example stem="kant" finders="All eight found it" points={0}/>
        <Example stem="dantz" finders="Five found it" points={3}/>
        <Example stem="txalapart" finders="Only you found it" points={7}/>
      </ul>
    </div>
    <SignInForm/>
  </main>
}

view Example(stem: Str, finders: Str, points: Int) {
  <li>
    <div>
      <span class="word" lang="eu">{stem} <b>"ari"</b></span>
      <small>{finders}</small>
    </div>
    <strong class="number">{points.with_noun("point", "points")}</strong>
  </li>
}
