// How one morning left things: what's owed, where everything is, and what Pim had learned.
import ../rules/goods { Goods, Loan }
import ../rules/strip { Strip }
import ../rules/village { Item }
import ../words/phrases { capitalized, fact_text, loan_text, spot_text }

pub view MorningTally(strip: Strip) {
  <div class="tally">
    <section>
      <h3>"Still owed"</h3>
      <Loans loans={strip.goods.loans} goods={strip.goods}/>
    </section>
    <section>
      <h3>"Where everything ended up"</h3>
      <ul class="whereabouts">
        for item in Item.all if strip.goods.spot_of(item) != :elsewhere {
          <li>"{capitalized(item.label)} " <i>{spot_text(strip.goods.spot_of(item))}</i></li>
        }
      </ul>
    </section>
    <section>
      <h3>"What Pim had to go on"</h3>
      <ul class="facts">
        for at, fact in strip.memory.digest() key at { <li>{fact_text(fact)}</li> }
      </ul>
    </section>
  </div>
}

pub view Loans(loans: List<Loan>, goods: Goods) {
  <ul class="loans">
    for at, loan in loans key at {
      <li>"{loan_text(loan)} " <i>"({spot_text(goods.spot_of(loan.item))})"</i></li>
    }
    if loans.is_empty() { <li><i>"Nothing"</i></li> }
  </ul>
}
