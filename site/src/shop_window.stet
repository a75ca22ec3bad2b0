// The shop's window, with a repair that's one number short of done for passers-by to try.
import ./bench/light_table { LightTable }
import ./bench/tray { Punches }
import ./ledger
import ./next_job
import ./rules/board { Board }
import ./rules/clue { Place }
import ./rules/draft { Draft }
import ./rules/notation
import ./rules/orders { order_book }
import ./rules/verdict
import ./rules/work { Star }

const exhibit: Board = notation.read_board(
  "4 / r00=2 r30=2 c03=2 o01=2 o22=2 +02=2 +20=1 +22=4 / o"
) catch _ {
  panic("the exhibit breaks the shop's rules")
}

pub view ShopWindow() {
  <section class="window">
    <div class="pitch">
      <h1>"Too many answers? " <em>"We can fix that."</em></h1>
      <p>
        "A careless setter has been at work. Every shading puzzle here has two to eight answers, and it should have one."
      </p>
      <ol>
        <li><b>"Survey it."</b> " Mark what's forced, and flag what can go either way."</li>
        <li><b>"Hold it to the light."</b> " The rival answers stack up as transparencies."</li>
        <li><b>"Mend it."</b> " Add one clue that leaves a single answer standing."</li>
      </ol>
      <Invitation/>
    </div>
    <Exhibit/>
  </section>
}

view Invitation() {
  mended = order_book.count(order => ledger.work_on(order).stage() == :mended)
  stars = order_book.sum(order => ledger.work_on(order).stars())

  <div class="invitation">
    if next_job.next_order("") is some(order) {
      <a class="button primary" href="?job={order.id}">"Open job {order.id}"</a>
    } else {
      <button class="primary" on.click={next_job.take_walk_in(:master)}>"Take a walk-in"</button>
    }
    if mended > 0 {
      <span>
        "{mended} of {order_book.size} mended · {stars} of {order_book.size * Star.all.size} stars"
      </span>
    }
  </div>
}

fn exhibit_draft() -> Draft {
  var extra = Draft(exhibit)
  extra.move_to(Place { kind: :corner, row: 1, column: 1 })
  extra
}

view Exhibit() {
  var extra = exhibit_draft()
  var pointed: Place? = none
  live shown = @extra.clue().map(numbered => verdict.survivors(exhibit, numbered))
    else exhibit.answer_positions()

  <div class="exhibit">
    <LightTable puzzle={exhibit} shown={@shown} extra={@extra} is_fixed pointed={edit @pointed}/>
    <p role="status">
      match @shown.size {
        _ if @extra.clue() is none => "Try it: how many shaded squares should the red clue ask for?"
        0 => "No answer has that many. Try another."
        1 => "One answer left. That's a repair!"
        else => "{@shown.size} answers still stand. Try another."
      }
    </p>
    <Punches most={4} chosen={@extra.clue()?.count} on.choose={@extra.number(value)}/>
  </div>
}
