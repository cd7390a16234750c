// Enters, decides and moves a few similar sums among two tenants' statements, and checks just when
// someone is asked whether a payment is separate.
import calls
import server/scenarios
import ../share/money { Money }
import ./decisions
import ./helpers { add_garage, current, moved_in, question, sent, signed_in }
import ./main { play }
import ./moves
import ./payment { Status, Transfer }
import ./reports

table Place | tenant: Str {
  flat      | "ann"
  garage    | "ann"
  bos       | "bo"
}

table Sum    | dollars: Int | day: Int {
  usual      | 1_000        | 1
  days_later | 1_000        | 6
  week_later | 1_000        | 7
  less       | 900          | 1
}

fn Sum.transfer(self) -> Transfer { sent(Money(1) * @dollars, "02-0{@day}") }

// Steps pick among the first three payments, so that they often meet the same one.
type Index = Int where 0 <= it <= 2

type Step =
  | report(Place, Sum)
  | record(Place, Sum)
  | confirm(Index, Sum)
  | reject(Index)
  | move(Index, Place)

type Steps = List<Step> where it.size <= 10

// A payment as it stands, with each sum that it has been said to be, and where.
data Tracked { place: Place, number: Int, sum: Sum, status: Status, said: List<(Place, Sum)> }

// `left` has each payment that has moved, as it was just before, with its index.
data Model { ids: List<Text>, payments: List<Tracked> = [], left: List<(Int, Tracked)> = [] }

fn Model.id(self, place: Place) -> Text { @ids[Int(place)] }

fn Model.next_number(self, place: Place) -> Int {
  @payments.count(it => it.place == place) + @left.count(it => it.1.place == place) + 1
}

// Makes a call that's about payment `own`, and says that it's separate if that's asked.
fn Model.answer(
  self,
  asked: Str,
  own: Int,
  place: Place,
  sum: Sum,
  among: [Status],
  call: fn(Bool) fails calls.CallError,
) {
  var others = @left.filter(it => it.0 != own).map(it => it.1)
  for i, payment in @payments {
    if i != own and among.has(payment.status) { others.push(payment) }
  }

  is_suspect = others
    .filter(it => it.place == place)
    .flat_map(it => it.said)
    .any(((there, was)) => {
      (asked == "admin" or asked == there.tenant)
        and was.dollars == sum.dollars
        and (was.day - sum.day).abs() <= 5
    })

  expect (question(() => call(false)) is not none) == is_suspect
  if is_suspect { call(true) }
}

fn Model.enter(edit self, place: Place, sum: Sum, status: Status) {
  (id, author) = (@id(place), if status is :reported { place.tenant } else { "admin" })
  @answer(author, @payments.size, place, sum, [:reported, :confirmed], is_separate => {
    signed_in(author).send(
      if status is :reported {
        Server.reports.report(id, sum.transfer(), is_separate: is_separate)
      } else {
        Server.decisions.record(id, sum.transfer(), is_separate: is_separate)
      }
    )
  })

  number = @next_number(place)
  @payments.push(Tracked { place, number, sum, status, said: [(place, sum)] })
}

fn Model.take_step(edit self, step: Step) {
  landlord = signed_in("admin")
  match step {
    :report(place, sum) => @enter(place, sum, :reported)
    :record(place, sum) => @enter(place, sum, :confirmed)
    :confirm(i, sum) => {
      was = copy (@payments.get(i) else return)
      if was.status is :confirmed and was.sum == sum { return }
      seen = current(@id(was.place), was.number)
      @answer("admin", i, was.place, sum, [:confirmed], is_separate => {
        landlord.send(
          Server.decisions.confirm(seen, sum.transfer(), note: "Seen", is_separate: is_separate)
        )
      })

      @payments[i] = Tracked { ..was, sum, status: :confirmed, said: was.said + [(was.place, sum)] }
    }
    :reject(i) => if @payments.get(i) is some(was) and was.status is not :rejected {
      landlord.send(Server.decisions.reject(current(@id(was.place), was.number), "Not seen"))
      @payments[i].status = :rejected
    }
    :move(i, place) => {
      was = copy (@payments.get(i) else return)
      if was.status is not :confirmed or was.place == place { return }
      seen = current(@id(was.place), was.number)
      @answer("admin", i, place, was.sum, [:reported, :confirmed], is_separate => {
        landlord.send(Server.moves.move(seen, @id(place), "Misfiled", is_separate: is_separate))
      })

      @payments[i] = Tracked {
        ..was,
        place,
        number: @next_number(place),
        said: was.said + [(place, was.sum)],
      }

      @left.push((i, was))
    }
  }
}

test "money is questioned just when it looks like another payment that's there or has moved away" (
  first_move: Place,
  steps: Steps,
) with scenarios {
  set_time_limit(2m)
  play(() => {
    var model = Model { ids: [moved_in("ann").1, add_garage(), moved_in("bo").1] }
    for step in [Step.record(:garage, :usual), :move(0, first_move)] + steps {
      model.take_step(step)
    }
  })
}
