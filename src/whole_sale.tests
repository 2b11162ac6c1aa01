// Runs generated steps on the server and on a plain model of one plane, which is written from the
// spec and shares no code with the server. After each step, the team and every bidder have to be
// shown what the model says.
import calls { Seen }
import server/scenarios { kill, start, wait }
import ../share/stage { Stage }
import ./helpers/accounts { person_at, signed_in }
import ./helpers/sale { closing_of, cutting_off, evening_out, Sale }
import ./helpers/steps { add_sheet, plane_edit, set_withdrawn_now }
import ./main { play }
import ./questions
import ./releases
import ./room { RoomPlane, Status }
import ./sheets { SheetText }

type Firm = tern | corvus | halcyon
type Pick = Int where 0 <= it <= 3
type Days = Int where 1 <= it <= 6

type Step =
  | release(sheet: Pick, to: Firm)
  | release_to_all(sheet: Pick)
  | correct(sheet: Pick, to: Firm)
  | even_out
  | withdraw_or_reinstate(Firm)
  | admit(Firm)
  | set_minimum(Days)
  | pass(Days)
  | close
  | restart
  | query(Query)

// `pick` chooses among the sale's questions, whoever asked them.
type Query =
  | ask(Firm)
  | take_back(pick: Pick)
  | decline(pick: Pick)
  | choose(pick: Pick, sheet: Pick)
  | set_cut_off(Days)
  | decline_all

type Steps = List<Step> where it.size <= 20

data Written { text: SheetText, corrects: Int? }
data Told { sheet: Int, firm: Firm, day: Int }

data Admitted { firm: Firm, day: Int }

type End = waiting | answered(sheet: Int) | declined | taken_back

data Asked { firm: Firm, number: Int, chosen: Int? = none, end: End = :waiting }

data Model {
  sheets: List<Written>,
  told: List<Told> = [],
  remaining: List<Firm> = [:tern, :corvus, :halcyon],
  people: List<Admitted> = [],
  reinstated_on: Map<Firm, Int> = Map(),
  asked: List<Asked> = [],
  cut_off: Int? = none,
  day_zero: Moment,
  minimum: Int = 5,
  today: Int = 0,
  is_closed: Bool = false,
}

fn Model.has(self, firm: Firm, sheet: Int) -> Bool {
  @told.any(it => it.firm == firm and it.sheet == sheet)
}

fn Model.owed(self) -> List<(Int, Firm)> {
  var owed = List<(Int, Firm)>()
  for sheet in 0..@sheets.size {
    for firm in @remaining {
      // An original comes before its correction, so it has been decided by now.
      corrects_theirs = @sheets[sheet].corrects is some(original)
        and @told.any(it => it.sheet == sheet)
        and (@has(firm, original) or owed.has((original, firm)))
      if not @has(firm, sheet)
          and (corrects_theirs or @remaining.any(rival => @has(rival, sheet))) {
        owed.push((sheet, firm))
      }
    }
  }

  owed
}

fn Model.arrival(self, firm: Firm) -> Int? { @people.first_where(it => it.firm == firm)?.day }

fn Model.closing_day(self) -> Int? {
  latest = try @told.filter(it => @remaining.has(it.firm)).map(it => it.day).max()
  last_arrival = try @remaining.map(firm => @arrival(firm) else @today).max()
  start = if @owed().is_empty() { max(latest, last_arrival) } else { @today }

  // Nobody who remains is cut short in the time that they were given to ask.
  max(
    max(start + @minimum, @cut_off else 0),
    @remaining.filter_map(firm => @asking_ends(firm)).max() else 0,
  )
}

fn Model.stage(self) -> Stage {
  if @is_closed { return :closed }
  if @remaining.is_empty() { return :no_bidders }
  day = @closing_day() else return :nothing_released
  if not @owed().is_empty() { return :uneven }
  if @today < day or @asked.any(it => @is_live(it)) { :waiting } else { :ready }
}

fn Model.is_live(self, question: Asked) -> Bool {
  question.end is :waiting and @remaining.has(question.firm) and not @is_closed
}

// The first day on which the firm can't ask, if there's a cut-off and it has a sheet.
fn Model.asking_ends(self, firm: Firm) -> Int? {
  first = try @told.first_where(it => it.firm == firm)
  starts = [first.day, @arrival(firm) else 0, @reinstated_on.get(firm) else 0]
  max(try @cut_off, (try starts.max()) + 1)
}

fn Model.may_ask(self, firm: Firm) -> Bool {
  not @is_closed
    and @remaining.has(firm)
    and @told.any(it => it.firm == firm)
    and (@asking_ends(firm) is not some(day) or @today < day)
}

fn Model.note_answers(edit self) {
  for i in 0..@asked.size {
    if @asked[i].end is :waiting
        and @asked[i].chosen is some(sheet)
        and @has(@asked[i].firm, sheet) {
      @asked[i].end = :answered(sheet)
    }
  }
}

// Returns whether the release is allowed.
fn Model.release(edit self, sheet: Int, firms: [Firm]) -> Bool {
  lacking = firms.filter(firm => not @has(firm, sheet))
  if @is_closed or not lacking.all(firm => @remaining.has(firm)) { return false }
  if @sheets[sheet].corrects is some(original) and not lacking.all(firm => @has(firm, original)) {
    return false
  }

  for firm in lacking { @told.push(Told { sheet, firm, day: @today }) }
  true
}

fn id_of(deal: Sale, firm: Firm) -> Text { copy deal.everyone[Int(firm)] }

fn release_in_both(deal: Sale, edit model: Model, sheet: Int, firms: [Firm]) {
  call =
    Server.releases.release(Seen.of(model.sheets[sheet].text), firms.map(it => id_of(deal, it)))
  expect_reply(deal.lead.post_call(call), is_accepted: model.release(sheet, firms))
}

// A refusal is a 400. A 500 would mean that only `State.rules` stood in the way.
fn expect_reply(reply: scenarios.Reply, is_accepted: Bool) {
  expect if is_accepted { reply.status() < 300 } else { reply.status() == 400 }
}

fn take_step(edit deal: Sale, edit model: Model, step: Step) {
  match step {
    :release(pick, firm) => release_in_both(deal, edit model, pick % model.sheets.size, [firm])
    :release_to_all(pick) => release_in_both(deal, edit model, pick % model.sheets.size, Firm.all)
    :correct(pick, firm) => {
      original = pick % model.sheets.size
      (title, id) = ("Correction {model.sheets.size}", copy model.sheets[original].text.id)
      if model.is_closed or not model.told.any(it => it.sheet == original) {
        expect add_sheet(deal.lead, deal.plane, title, corrects: id) fails e and e.kind is :invalid
        return
      }

      text = add_sheet(deal.lead, deal.plane, title, corrects: id)
      model.sheets.push(Written { text, corrects: original })
      release_in_both(deal, edit model, model.sheets.size - 1, [firm])
    }
    :even_out => {
      reply = deal.lead.post_call(evening_out(deal))
      expect_reply(reply, is_accepted: not model.is_closed)
      for (sheet, firm) in model.owed() { model.told.push(Told { sheet, firm, day: model.today }) }
    }
    :withdraw_or_reinstate(firm) => {
      was_in = model.remaining.has(firm)
      if model.is_closed {
        expect set_withdrawn_now(deal.lead, deal.plane, id_of(deal, firm), was_in) fails e
          and e.kind is :invalid
        return
      }

      set_withdrawn_now(deal.lead, deal.plane, id_of(deal, firm), was_in)
      if was_in {
        model.remaining.retain(it => it != firm)
      } else {
        model.remaining.push(firm)
        model.reinstated_on[firm] = model.today
      }
    }
    :admit(firm) => {
      _ = person_at(id_of(deal, firm), "person{model.people.size}")
      model.people.push(Admitted { firm, day: model.today })
    }
    :set_minimum(days) => {
      change = plane_edit(deal.lead, deal.plane, it => it.minimum_days = days)
      is_accepted = not model.is_closed and (model.told.is_empty() or days >= model.minimum)
      expect_reply(deal.lead.post_call(change), is_accepted)
      if is_accepted { model.minimum = days }
    }
    :pass(days) => {
      wait(24h * days)
      model.today += days
      deal.lead = signed_in("admin")  // A session only lasts 30 days.
    }
    :close => {
      expect_reply(deal.lead.post_call(closing_of(deal)), is_accepted: model.stage() is :ready)
      if model.stage() is :ready { model.is_closed = true }
    }
    :restart => {
      kill()
      start([])
    }
    :query(query) => take_query(deal, edit model, query)
  }

  model.note_answers()
}

fn person_of(model: Model, firm: Firm) -> scenarios.TestClient? {
  signed_in("person{try model.people.find_where(it => it.firm == firm)}")
}

fn take_query(deal: Sale, edit model: Model, query: Query) {
  match query {
    :ask(firm) => {
      person = person_of(model, firm) else return
      reply = person.post_call(Server.room.ask("EI-GXA", "Question {model.asked.size}"))
      if not model.remaining.has(firm) and not model.told.any(it => it.firm == firm) {
        expect reply.status() == 404
        return
      }

      expect_reply(reply, is_accepted: model.may_ask(firm))
      number = model.asked.count(it => it.firm == firm) + 1
      if model.may_ask(firm) { model.asked.push(Asked { firm, number }) }
    }
    :take_back(pick) | :decline(pick) | :choose(pick, _) => {
      if not model.asked.is_empty() {
        reply_in_both(deal, edit model, pick % model.asked.size, query)
      }
    }
    :decline_all => {
      for i in 0..model.asked.size { reply_in_both(deal, edit model, i, :decline(0)) }
    }
    // The steps come an hour into each day, so the start of tomorrow is less than 24 hours ahead.
    :set_cut_off(days) => {
      day = model.today + days
      is_accepted = not model.is_closed and days > 1 and day > (model.cut_off else 0)
      expect_reply(deal.lead.post_call(cutting_off(deal, model.day_zero + 24h * day)), is_accepted)
      if is_accepted { model.cut_off = day }
    }
  }
}

fn reply_in_both(deal: Sale, edit model: Model, index: Int, query: Query) {
  var question = copy model.asked[index]
  is_accepted = model.is_live(question)
  seen = deal.pending(id_of(deal, question.firm), question.number)
  reply = match query {
    :choose(_, pick) => {
      sheet = pick % model.sheets.size
      question.chosen = sheet
      deal.lead.post_call(Server.questions.choose(seen, model.sheets[sheet].text.id))
    }
    :decline(_) => {
      question.end = :declined
      deal.lead.post_call(Server.questions.decline(seen, :not_known))
    }
    else => {
      question.end = :taken_back
      person = person_of(model, question.firm) else panic("someone asked it")
      person.post_call(Server.room.take_back("EI-GXA", question.number))
    }
  }

  expect_reply(reply, is_accepted)
  if is_accepted { model.asked[index] = question }
}

fn expect_outlook(deal: Sale, model: Model) {
  outlook = deal.outlook()
  expect outlook.stage == model.stage()
  expect outlook.wait.map(it => (it.until - model.day_zero) / 24h) == model.closing_day()

  owed = model.owed().map(((sheet, firm)) => (copy model.sheets[sheet].text.id, id_of(deal, firm)))
  expect outlook.remedy.gaps.map(gap => (copy gap.sheet_id, copy gap.bidder_id)).sorted()
    == owed.sorted()

  waiting = deal.lead.send(Server.questions.waiting()).filter(it => it.progress is :waiting)
  expect waiting.map(it => (copy it.bidder_id, it.number))
    == model.asked.filter(it => model.is_live(it)).map(it => (id_of(deal, it.firm), it.number))
}

// A bidder's sheets are numbered from 1, in the order that it got them.
fn expect_room(deal: Sale, model: Model, firm: Firm) {
  own = model.told.filter(it => it.firm == firm)
  planes = deal.lead.send(Server.room.preview(id_of(deal, firm))).planes
  expect planes.size == if own.is_empty() and not model.remaining.has(firm) { 0 } else { 1 }
  plane = planes.first() else return

  expect plane.sheets.size == own.size
  for i, shown in plane.sheets.reversed() {
    written = model.sheets[own[i].sheet]
    expect shown.number == i + 1 and shown.wording == written.text.wording
    expect shown.corrects == own.find_where(it => it.sheet == written.corrects).map(at => at + 1)
  }

  expect_questions(plane, model, firm)
  open_until = own.last().map(it => max(it.day, model.arrival(firm) else 0) + model.minimum) else 0
  match plane.standing {
    :withdrawn => expect not model.remaining.has(firm)
    :closed(_) => expect model.remaining.has(firm) and model.is_closed
    :open(until) => {
      expect model.remaining.has(firm) and not model.is_closed
      expect until.map(it => (it - model.day_zero) / 24h)
        == if model.today < open_until { some(open_until) } else { none }
    }
  }
}

fn expect_questions(plane: RoomPlane, model: Model, firm: Firm) {
  own_sheets = model.told.filter(it => it.firm == firm).map(it => it.sheet)
  var expected = List<(Text, Status)>()
  for i, question in model.asked {
    if question.firm != firm { continue }
    status: Status = match question.end {
      :waiting => :waiting
      :answered(sheet) => :answered((own_sheets.find(sheet) else panic("it has it")) + 1)
      :declined => :declined(:not_known)
      :taken_back => :taken_back
    }

    expected.push(("Question {i}", status))
  }

  expect plane.questions.map(it => (copy it.text, it.status)) == expected
  expect (plane.asking is :open(_)) == model.may_ask(firm)
  if plane.asking is :open(until) {
    expect until.map(it => (it - model.day_zero) / 24h) == model.asking_ends(firm)
  }
}

fn play_steps(steps: [Step]) {
  play(() => {
    var deal = Sale()
    day_zero = Clock.now() - 1h  // The steps take a moment, so dates are compared in whole days.
    drafts = [copy deal.engines, copy deal.lease].map(text => Written { text, corrects: none })
    var model = Model { sheets: drafts, day_zero }
    for step in steps {
      take_step(edit deal, edit model, step)
      expect_outlook(deal, model)
      for firm in Firm.all { expect_room(deal, model, firm) }
    }
  })
}

const admit_all: List<Step> = [:admit(:tern), :admit(:corvus), :admit(:halcyon)]
const to_a_close: List<Step> = [:even_out, :query(:decline_all), :pass(6), :close]

// Few drawn sales would get as far as a close, so each ends by heading for one.
test "the server agrees with a plain model of a sale" (steps: Steps, last: Step) with scenarios {
  set_time_limit(5m)
  play_steps(each(admit_all + steps, steps + admit_all) + to_a_close + [last])
}

type Pairs = List<(Step, Query)> where it.size <= 10

test "the server agrees with the model when every other step is about questions" (
  pairs: Pairs,
  last: Query,
) with scenarios {
  set_time_limit(5m)
  opening: List<Step> = [
    :release(0, :tern), :release(0, :corvus), :query(:ask(:tern)), :query(:ask(:corvus)),
  ]
  steps = pairs.flat_map(((step, query)) => [step, Step.query(query)])
  play_steps(admit_all + opening + steps + to_a_close + [:query(last)])
}

type Visits = List<(Firm, Step)> where it.size <= 6

test "the server agrees with the model when bidders come and go after the cut-off" (visits: Visits)
    with scenarios {
  set_time_limit(5m)
  opening: List<Step> = [:release_to_all(0), :query(:set_cut_off(2)), :pass(5)]
  steps = visits.flat_map(((firm, step)) => [Step.withdraw_or_reinstate(firm), step])
  ending: List<Step> = [
    :withdraw_or_reinstate(:corvus), :withdraw_or_reinstate(:corvus), :close, :query(:ask(:corvus)),
    :query(:ask(:tern)), :query(:decline_all), :pass(1), :query(:ask(:corvus)), :close,
  ]
  play_steps(admit_all + opening + steps + ending)
}

test "a frozen question is answered by evening out, once its bidder is back" with scenarios {
  play_steps(
    admit_all + [
      :release_to_all(0), :query(:ask(:tern)), :query(:choose(0, 1)), :withdraw_or_reinstate(:tern),
      :release(1, :corvus), :query(:set_cut_off(2)), :query(:take_back(0)), :even_out, :pass(5),
      :restart, :withdraw_or_reinstate(:tern), :query(:ask(:tern)), :close, :even_out,
      :query(:decline(0)), :pass(5), :close,
    ]
  )
}

test "a bidder that comes back is owed a sheet, its correction and the correction of that"
    with scenarios {
  play_steps(
    admit_all + [
      :withdraw_or_reinstate(:halcyon), :release(0, :tern), :correct(0, :tern), :correct(2, :tern),
      :release(3, :corvus), :even_out, :pass(5), :withdraw_or_reinstate(:halcyon), :close,
      :withdraw_or_reinstate(:tern), :restart, :even_out, :pass(4), :close, :pass(1), :close,
      :release(1, :corvus),
    ]
  )
}

test "a bidder that's owed a sheet is owed the corrections that only a leaver has" with scenarios {
  play_steps(
    admit_all + [
      :release(0, :tern), :release(0, :corvus), :correct(0, :corvus), :correct(2, :corvus),
      :withdraw_or_reinstate(:corvus), :withdraw_or_reinstate(:tern), :withdraw_or_reinstate(:tern),
      :even_out, :pass(5), :close,
    ]
  )
}

test "only the arrivals of remaining bidders hold up a close" with scenarios {
  play_steps([
    :release_to_all(0), :admit(:tern), :pass(2), :admit(:corvus), :pass(3), :close,
    :withdraw_or_reinstate(:halcyon), :close, :admit(:halcyon), :admit(:tern), :pass(2), :close,
  ])
}
