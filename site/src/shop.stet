// The front of the shop, where the jobs wait on their shelves.
import ./drawing/grid { Drawing, Lines, PrintedClue }
import ./rules/orders { Order, order_book }
import ./rules/setter { Grade }

pub view Shop() {
  <title>"The Puzzle Repair Shop"</title>
  <main class="shop">
    <h1>"Too many answers? We can fix that."</h1>
    for grade in Grade.all { <Shelf grade={grade}/> }
  </main>
}

view Shelf(grade: Grade) {
  <section class="shelf" aria-label={grade.title}>
    <header>
      <h2>{grade.title}</h2>
      <p>"{grade.side} × {grade.side}, with {grade.fewest} to {grade.most} answers"</p>
    </header>
    <ul>
      for order in order_book if order.grade == grade { <li><OrderCard order={order}/></li> }
    </ul>
  </section>
}

view OrderCard(order: Order) {
  <a class="order paper" href="?job={order.id}">
    <span class="eyebrow">"No. {order.id}"</span>
    <Drawing side={order.print.side} aria-hidden="true">
      <Lines side={order.print.side}/>
      for i, printed in order.print.clues key i { <PrintedClue printed={printed}/> }
    </Drawing>
    <h3>{order.title}</h3>
  </a>
}
