// The contract that a first visit shows. It's played through the same rules as any other.
import time { Date }
import ./rules/contract { Contract }
import ./rules/deliverable { Setback }
import ./rules/estimate { Consent }
import ./rules/old_data { sample_terms }
import ./rules/order { Entry, Work }
import ./rules/rounds { Answers, Cause }
import ./rules/stage { Stage }
import ./rules/terms { LoggedHours }

// Tells the story of one card after another. Times are in days before today.
type Story { contract: Contract, today: Date, id: Int = 0 }

fn Story.date(self, days_ago: Int) -> Date { @today.plus_days(-days_ago) else @today }

fn Story.start(edit self, days_ago: Int, title: Str) { @id = @contract.add(title, @date(days_ago)) }

fn Story.sign_off(edit self, days_ago: Int, stage: Stage) {
  date = @date(days_ago)
  @contract.change(@id, card => card.sign_off(stage, date))
}

fn Story.advance(edit self, days_ago: Int, to: Stage) {
  date = @date(days_ago)
  @contract.change(@id, card => card.advance(to, date))
}

fn Story.send_back(edit self, days_ago: Int, to: Stage, answers: Answers) {
  date = @date(days_ago)
  @contract.change(
    @id,
    card => card.send_back(Setback { from: card.stage, to, version: card.version }, answers, date),
  )
}

fn Story.log(edit self, days_ago: Int, hours: LoggedHours, note: Str) {
  card = @contract.deliverable(@id) else return
  @contract.log(Entry { work: card.current_work(), date: @date(days_ago), hours, note })
}

// Has the client agree an estimate for the latest request, on the day that it's sent.
fn Story.agree(edit self, days_ago: Int, hours: LoggedHours, name: Str) {
  (date, position) = (@date(days_ago), @contract.ledger.estimates.size)
  request = @contract.deliverable(@id)?.current_work().request else return
  @contract.send_estimate(@id, Map.of([request], it => (it, hours)), date)
  sent = copy @contract.ledger.estimates[position]
  @contract.answer_estimate(position, sent, :agreed(Consent { name, date }))
}

fn client(name: Str, cause: Cause, note: Str) -> Answers {
  Answers { asker: :client, name, cause, note }
}

fn Story.logo(edit self) {
  @start(44, "Logo refresh")
  @sign_off(43, :brief)
  @log(38, 14, "Sketches and lettering")
  @advance(37, :review)
  @send_back(35, :production, client("Maya", :new_scope, "Add a round version for the cup lids"))
  @log(34, 4, "Drew the lid mark")
  @advance(33, :approved)
  @contract.issue(@contract.draft(@date(32)))
  @contract.set_status(0, :accepted)
}

fn Story.film(edit self) {
  @start(40, "Launch film")
  @sign_off(38, :brief)
  @sign_off(33, :concept)
  @log(27, 32, "Shoot and first cut")
  @advance(26, :review)
  @send_back(24, :production, client("Maya", :feedback, "Open on the pour, not the shopfront"))
  @log(23, 4, "Recut the opening")
  @send_back(23, :production, client("Tom", :feedback, "The music is too sleepy"))
  @log(22, 2, "Laid a new track")
  @advance(20, :review)
  @send_back(19, :production, client("Maya", :mistake, "The end card has the wrong date"))
  @log(18, 2.5, "Fixed the end card and exported again")
  @advance(17, :review)
  @send_back(13, :production, client("Maya", :feedback, "Make the grade warmer"))
  @log(11, 5, "Graded it again")
  @advance(9, :review)
  @send_back(3, :production, client("Tom", :feedback, "Try the shopfront opening after all"))
  @agree(3, 8, "Tom")
  @log(2, 6.5, "Rebuilt the opening")
}

fn Story.bags(edit self) {
  @start(36, "Coffee bags")
  @sign_off(34, :brief)
  @log(25, 18, "Three blends, front and back")
  @advance(24, :review)
  @advance(21, :approved)
  @send_back(8, :production, client("Priya", :feedback, "Change the green to navy on all three"))
  @log(6, 5, "New colors and print proofs")
  @advance(5, :review)
}

fn Story.posters(edit self) {
  @start(30, "Window posters")
  @advance(28, :production)
  @log(22, 9, "Layouts")
  @advance(21, :review)
  @send_back(18, :production, client("Maya", :feedback, "Make the logo bigger"))
  @log(17, 1.5, "Reworked the layouts")
  @advance(15, :review)
  @send_back(10, :production, client("Tom", :feedback, "Make the logo a little smaller"))
  @log(9, 1, "Reworked them again")
  @advance(4, :review)
}

fn Story.website(edit self) {
  @start(25, "Landing page")
  @sign_off(23, :brief)
  @sign_off(16, :concept)
  @log(8, 16, "Design and build")
  @advance(7, :review)
  @send_back(2, :concept, client("Priya", :feedback, "Lead with subscriptions, not the cafés"))
  @log(1, 3, "New wireframes")
}

fn Story.social(edit self) {
  @start(14, "Social teasers")
  @advance(12, :production)
  @log(10, 6, "Storyboards")
  @send_back(7, :concept, Answers {
    asker: :agency,
    name: "Jo",
    cause: :feedback,
    note: "Stop motion would be more fun",
  })

  @log(6, 7, "Stop motion tests")
  @advance(4, :production)
}

pub fn sample_contract(today: Date) -> Contract {
  var story = Story { contract: Contract(sample_terms), today }
  {
    story.logo()
    story.film()
    story.bags()
    story.posters()
    story.website()
    story.social()
    story.start(2, "Welcome emails")
  } catch refusal {
    panic("the sample breaks a rule: {refusal.reason}")
  }

  story.contract
}
