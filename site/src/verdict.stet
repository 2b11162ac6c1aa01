// Where a plane stands, and when bidding on it can close.
import icons { Icon }
import locale
import ../../share/stage { Stage }
import ../../src/outlook { Outlook }
import ../../src/planes { ListedPlane }
import ./dates

pub view StageBadge(stage: Stage) { <span class="badge {stage.tone}">{stage.label}</span> }

// What the earliest close depends on, unless only time has to pass.
pub fn supposition(outlook: Outlook) -> Text? {
  var conditions: List<Text> = match (outlook.stage is :uneven, outlook.absent.is_empty()) {
    (true, true) => ["evened out now"]
    (true, false) => ["they arrive and are evened out now"]
    (false, false) => ["they arrive now"]
    (false, true) => []
  }

  if not outlook.unanswered.is_empty() {
    conditions.push("waiting questions need no further release")
  }

  if conditions.is_empty() { none } else { "if {conditions.join(", and ")}" }
}

pub fn not_answered(names: [Text]) -> Text {
  "{locale.list(names)} {if names.size == 1 { "has a question" } else { "have questions" }} waiting"
}

pub fn not_arrived(names: [Text]) -> Text {
  "{locale.list(names)} {if names.size == 1 { "hasn't" } else { "haven't" }} arrived"
}

pub view Verdict(plane: ListedPlane, children: view()) {
  live outlook = plane.outlook
  live days = plane.terms.minimum_days.with_noun("day", "days")
  live since = if @outlook.wait is some(wait) { dates.day_and_time(wait.from) } else { "" }

  <div class="verdict stage-{@outlook.stage.name}">
    <Icon
      name={match @outlook.stage {
        :no_bidders | :nothing_released => icons.circle_dashed
        :uneven => icons.triangle_alert
        :waiting => icons.hourglass
        :ready => icons.circle_check
        :closed => icons.lock
      }}
    />
    <hgroup>
      match @outlook.stage {
        :no_bidders => {
          <h2>"Nobody is bidding on this plane"</h2>
          <p>"Add the bidders who are interested in it."</p>
        }
        :nothing_released => {
          <h2>"These bidders have no sheets yet"</h2>
          <p>"Bidding can close once they've all had the same sheets for {@days}."</p>
        }
        :uneven => {
          <h2>"Rivals have been told different things"</h2>
          <p>"Bidding can't close until they've all had the same sheets for {@days}."</p>
        }
        :waiting if not @outlook.absent.is_empty() => {
          <h2>{not_arrived(@outlook.absent)}</h2>
          <p>"Their {@days} begin once someone at every bidder has accepted an invitation."</p>
        }
        :waiting => {
          <h2>"The bidders are on an even footing"</h2>
          if @outlook.wait?.is_from_release == true {
            <p>"Their {@days} began with the latest release, on {@since}."</p>
          } else {
            <p>"Their {@days} began when the last of them arrived, on {@since}."</p>
          }
        }
        :ready => {
          <h2>"Bidding can close now"</h2>
          <p>"Every bidder has had the same sheets since {@since}."</p>
        }
        :closed => {
          <h2>"Bidding has closed"</h2>
          <p>"Every remaining bidder had had the same sheets since {@since}."</p>
        }
      }
      if @outlook.stage is not :waiting and not @outlook.absent.is_empty() {
        <p>"{not_arrived(@outlook.absent)}."</p>
      }
      if not @outlook.unanswered.is_empty() {
        <p class="hold-up">"Bidding can't close while {not_answered(@outlook.unanswered)}."</p>
      }
      if @outlook.awaits_cut_off and @outlook.cut_off is some(at) {
        <p class="hold-up">
          "Bidding can't close before the cut-off for questions, on {dates.day_and_time(at)}."
        </p>
      }
      if @outlook.awaits_day_to_ask {
        <p class="hold-up">
          "Bidding can't close until a reinstated bidder has had its day to ask."
        </p>
      }
    </hgroup>
    if @outlook.closed_at is some(at) {
      <dl><dt>"Closed"</dt><dd>{dates.in_full(at)}</dd></dl>
    } else if @outlook.wait is some(wait) {
      <dl>
        <dt>
          if supposition(@outlook) is some(condition) {
            "Earliest close, {condition}"
          } else {
            "Earliest close"
          }
        </dt>
        <dd>{dates.deadline(wait.until)}</dd>
      </dl>
    }
    children()
  </div>
}
