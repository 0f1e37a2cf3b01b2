// The gifts that have come in. Every tab shows the same ones, so one can be on a projector while
// gifts are entered in another.
import json { Json }
import page
import storage
import ./rules/money { Amount }

// A gift's `turn` is later than that of any gift that its tab had seen.
data Gift is Json { amount: Amount, turn: Int }

// Each gift is a record of its own, so that no tab writes over another's, and it outlasts a crash.
live entered = storage.records<Gift>("gifts")

// Earlier versions of the page kept a list, whose gifts still count. Nothing is added to it.
data Takings is Json { gifts: List<Amount> = [] }

live listed = storage.slot("takings", Takings {})

// Two tabs may have used the same turn, and the ids then give them both the same order.
live in_order: List<(Text, Gift)> =
  @entered.all.map((id, gift) => (id, gift)).sorted_by(((id, gift)) => (gift.turn, id[..]))

live amounts: List<Amount> = @listed.value.gifts + @in_order.map(((_, gift)) => gift.amount)

pub live is_loading = @entered.is_loading
pub live total = Size(@amounts.sum(gift => Int(gift)))
pub live latest: Amount? = @amounts.last()

pub fn add(amount: Amount) {
  turn = if @in_order.last() is some((_, gift)) { gift.turn + 1 } else { 0 }
  @entered.set(page.uuid(), Gift { amount, turn })
}

// Another tab may have added a gift since this one was shown, so it's found by its amount.
pub fn take_back(amount: Amount) {
  if @in_order.last_where(((_, gift)) => gift.amount == amount) is some((id, _)) {
    return @entered.remove(id)
  }

  @listed.change(it => {
    if it.gifts.find_last(amount) is some(index) { _ = it.gifts.remove(index) }
  })
}

pub fn clear() {
  for id in @entered.all.keys() { @entered.remove(id) }
  @listed.set(Takings {})
}
