// What a visitor sees at any address that needs an account.
import icons { Icon }
import ../../src/rows/study { Topic }
import ./sign_in { SignInForm }
import ./study_parts { Pattern }

pub view Welcome() {
  <main class="welcome">
    <div class="pitch">
      <p class="name"><Icon name={icons.rectangle_goggles}/>"Which Study First"</p>
      <h1>"Some studies give away the trick of others."</h1>
      <p class="lead">
        "Earn money in studies of how people see in virtual reality. Shortlist the ones you like, and we'll put them in an order that keeps them all open to you."
      </p>
      <ol aria-label="An example">
        <Example topic={:depth} when="First, on Tuesday" title="How far is that door?"/>
        <Example topic={:space} when="Then, on Friday" title="Walking in endless rooms"/>
      </ol>
      <p class="muted">"The other way round, the rooms would have spoiled the door."</p>
    </div>
    <SignInForm/>
  </main>
}

view Example(topic: Topic, when: Str, title: Str) {
  <li class="card">
    <Pattern topic={topic} class="strip"/>
    <p><small>{when}</small><strong>{title}</strong></p>
  </li>
}
