// A loop of studies that can't all be done, and the ways to break it.
import icons { Icon }
import ../../src/plan { Entry }
import ./application_parts { StatusBadge }
import ./plan_step { DropButton, pay_of }
import ./wording

pub view Loop(members: [Entry]) {
  first = members.first() else return

  <div class="loop">
    <hgroup>
      <h2><Icon name={icons.refresh_cw_off}/>"These can't all be done"</h2>
      <p>
        if members.size == 2 {
          "Each spoils the other, so whichever you did first would rule out the second. Drop one."
        } else {
          "Each has to come before the next, all the way round, so none can go first. Drop one to break the loop."
        }
      </p>
    </hgroup>
    <ol>
      for i, member in members key member.id {
        next = members.get(i + 1) else first
        <li>
          <div>
            <a href="/studies/{member.id}">{member.details.title}</a>
            " · {wording.pay(pay_of(member))}"
            <small>"has to come before “{next.details.title}”"</small>
          </div>
          if member.application is some(application) { <StatusBadge application={application}/> }
          <DropButton entry={member}/>
        </li>
      }
    </ol>
  </div>
}
