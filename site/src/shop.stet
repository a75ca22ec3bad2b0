// The front of the shop, where the jobs wait on their shelves.
import ./drawing/grid { Drawing, Lines, Marks, PrintedClue }
import ./drawing/stars { StarIcon }
import ./ledger
import ./next_job
import ./rules/jobs { Job }
import ./rules/orders { order_book }
import ./rules/setter { Grade }
import ./rules/work { Star, Work }
import ./shop_window { ShopWindow }

pub view Shop() {
  <title>"The Puzzle Repair Shop"</title>
  <main class="shop">
    <ShopWindow/>
    for grade in Grade.all { <Shelf grade={grade}/> }
  </main>
}

view Shelf(grade: Grade) {
  <section class="shelf" aria-label={grade.title}>
    <header>
      <h2>{grade.title}</h2>
      <p>"{grade.side} × {grade.side}, with {grade.fewest} to {grade.most} answers"</p>
      for i, ticket in ledger.unfinished_walk_ins if ticket.grade == grade key i {
        <a href="?job={ticket.id()}">"Finish walk-in {ticket.number}"</a>
      }
      <button
        class="chalk"
        aria-label="Take a walk-in: {grade.title}"
        on.click={next_job.take_walk_in(grade)}
      >
        "Take a walk-in"
      </button>
    </header>
    <ul>
      for order in order_book if order.grade == grade key order.id {
        <li><OrderCard order={order}/></li>
      }
    </ul>
  </section>
}

view OrderCard(order: Job) {
  (side, done) = (order.puzzle.side, ledger.work_on(order))

  <a class="order paper" href="?job={order.id}">
    <span class="top"><span class="eyebrow">"No. {order.id}"</span><Progress done={done}/></span>
    <Drawing side={side} aria-hidden="true">
      <Marks side={side} marks={done.marks} clues={order.puzzle.clues}/>
      <Lines side={side}/>
      for i, printed in order.puzzle.clues key i { <PrintedClue printed={printed}/> }
    </Drawing>
    <h3>{order.title}</h3>
    if done.stage() == :mended { <span class="stamp">"Mended"</span> }
  </a>
}

view Progress(done: Work) {
  if done.stage() == :mended {
    <span class="stars" role="img" aria-label="{done.stars()} of {Star.all.size} stars">
      for i in 0..Star.all.size { <StarIcon is_earned={i < done.stars()}/> }
    </span>
  } else if done.is_begun() {
    <span class="aside">"Begun"</span>
  }
}
