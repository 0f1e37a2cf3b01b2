// The gifts that have come in. Every tab shows the same ones, so one can be on a projector while
// gifts are entered in another.
import json { Json }
import storage
import ./rules/money { Amount }

data Takings is Json { gifts: List<Amount> = [] }

live saved = storage.slot("takings", Takings {})

pub live total = Size(@saved.value.gifts.sum(gift => Int(gift)))
pub live latest: Amount? = @saved.value.gifts.last()

pub fn add(gift: Amount) { @saved.change(it => it.gifts.push(gift)) }

// Another tab may have added a gift since this one was shown, so it's found by its amount.
pub fn take_back(gift: Amount) {
  @saved.change(it => {
    if it.gifts.find_last(gift) is some(index) { _ = it.gifts.remove(index) }
  })
}

pub fn clear() { @saved.set(Takings {}) }
