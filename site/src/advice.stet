// Says how a study bears on those in a volunteer's plan.
import icons { Icon }
import ../../src/board { Advice }
import ./wording

pub view AdviceNotes(advice: Advice) {
  <div class="advice">
    if advice.spoiled_by is some(title) {
      <p class="caution danger">
        <Icon name={icons.ban}/>"You've done “{title}”, which spoils this."
      </p>
    }
    if not advice.either_or.is_empty() {
      <p class="caution danger">
        <Icon name={icons.refresh_cw_off}/>
        "You can't do both this and {wording.titles(advice.either_or)}."
      </p>
    }
    if not advice.do_first.is_empty() {
      <p class="caution warning">
        <Icon name={icons.triangle_alert}/>
        "Do {wording.titles(advice.do_first)} first, or this will rule you out."
      </p>
    }
    if not advice.do_later.is_empty() {
      <p class="caution primary">
        <Icon name={icons.arrow_right_to_line}/>
        "Do this before {wording.titles(advice.do_later)}."
      </p>
    }
  </div>
}
