// The first screen, which has a card for each open study.
import text_search
import ../../src/board { Listing }
import ../../src/rows/study { Topic }
import ./advice { AdviceNotes }
import ./application_parts { tone }
import ./layout { Shell }
import ./shortlist_button { ShortlistButton }
import ./study_parts { Facts, Pattern }
import ./wording

view BoardScreen(edit search: Text = "", edit topic: Topic? = none) at "/" in Shell {
  live listings = await Server.board.list()
  live shown = @listings.filter(listing => is_wanted(listing, @search, @topic))

  <title>"Studies · Which Study First"</title>
  <header>
    <hgroup>
      <h1>"Studies"</h1>
      <p>
        "Get paid to look at strange things in a headset. Shortlist a few, and we'll say which to do first."
      </p>
    </hgroup>
  </header>
  <div class="filters">
    <input
      type="search"
      aria-label="Search studies"
      placeholder="Search studies"
      value={edit @search}
    />
    <select aria-label="Topic" value={edit @topic}>
      <option value="">"All topics"</option>
      for choice in Topic.all {
        <option value={choice.name}>{wording.topic(choice)}</option>
      }
    </select>
  </div>
  if @listings.is_empty() {
    <p class="empty">"No study is looking for volunteers just now. Come back soon."</p>
  } else if @shown.is_empty() {
    <p class="empty">"No study matches that."</p>
  }
  <ul class="cards">
    for listing in @shown { <StudyCard listing={listing}/> }
  </ul>
}

fn is_wanted(listing: Listing, search: Str, topic: Topic?) -> Bool {
  details = listing.details
  text = "{details.title} {details.summary} {details.place} {listing.researcher}"
  (topic is none or topic == details.topic)
    and search.words().list().all(word => text_search.contains(text, word))
}

view StudyCard(listing: Listing) {
  live details = listing.details

  <li class="card study">
    <Pattern topic={@details.topic} class="banner"/>
    if not listing.is_mine {
      <ShortlistButton
        study_id={listing.id}
        title={@details.title}
        is_saved={listing.is_shortlisted}
        class="corner"
      />
    }
    <div class="about">
      <hgroup>
        <h2><a href="/studies/{listing.id}">{@details.title}</a></h2>
        <p class="byline">"{wording.topic(@details.topic)} · {listing.researcher}"</p>
      </hgroup>
      <Facts details={@details}/>
      <p class="summary">{@details.summary}</p>
      <AdviceNotes advice={listing.advice}/>
      <div class="row foot">
        <span class="muted next-day">
          if listing.next_day is some(day) { "Next on {wording.day(day)}" } else { "No open dates" }
        </span>
        if listing.is_mine {
          <span class="badge end">"Yours"</span>
        } else if listing.status is some(status) {
          <span class="badge end {tone(status)}">{wording.status(status)}</span>
        }
      </div>
    </div>
  </li>
}
