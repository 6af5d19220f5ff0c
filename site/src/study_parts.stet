// The pieces that show a study on several screens.
import icons { Icon }
import ../../src/rows/study { Details, Topic }
import ./wording

// Each topic has a pattern, drawn after the kind of stimulus that its studies use.
pub view Pattern(topic: Topic, ...div) {
  <div class="pattern {topic.name}" aria-hidden="true" ...></div>
}

pub view Facts(details: Details) {
  <ul class="facts">
    <li class="pay">{wording.pay(details.pay)}</li>
    <li><Icon name={icons.clock}/>"{details.minutes} min"</li>
    <li><Icon name={icons.map_pin}/>{details.place}</li>
  </ul>
}
