// A payment, as it's saved. The app only records it, and moves no money.
import fields
import server/backend { Tx }
import server/private_rows { Private }
import server/store
import ../share/money { Price, Usd }
import ./offer { Note }

pub type Reason = Text
  where not it.is_blank() and it.char_count() <= 500, "Give a reason, of up to 500 characters."

// Which coordinator did something and when, with her note or her reason.
pub data Entry { by: Text, at: Moment, words: Note }

pub fn Entry.new(tx: Tx, words: Note) -> Entry { Entry { by: tx.user_id, at: tx.now, words } }

// A sale goes by its offer's id. A payment to a maker has her final share of each sale that it's
// for.
pub type Transfer =
  | from_buyer(offer_id: Text, amount: Price)
  | to_maker(maker_id: Text, by_sale: Map<Text, Price>)

pub data Payment { transfer: Transfer, recorded: Entry, voided: Entry? = none }

pub fn Payment.amount(self) -> Usd {
  match @transfer {
    :from_buyer(_, amount) => amount
    :to_maker(_, by_sale) => by_sale.values().sum(amount => amount)
  }
}

// All that a buyer may know of one of their payments. It isn't saved.
pub data Installment { key number: Int, at: Moment, amount: Price, is_void: Bool }

pub Installment is fields.Fields

// What this pays a maker for a sale, or none if it doesn't or is void.
pub spec fn Payment.paid_to(self, maker_id: Str, offer_id: Str) -> Price? {
  :to_maker(payee, by_sale) = @transfer else return none
  if payee == maker_id and @voided is none { by_sale.get(offer_id) } else { none }
}

spec fn Payment.pays_out(self, offer_id: Str) -> Bool {
  @voided is none and @transfer is :to_maker(_, by_sale) and by_sale.has(offer_id)
}

spec fn Payment.is_for(self, offer_id: Str) -> Bool {
  match @transfer {
    :from_buyer(sale, _) => sale == offer_id
    :to_maker(_, by_sale) => by_sale.has(offer_id)
  }
}

// `paid_out` has each sale that a maker has been paid for, and `line` has it with her id. Those
// two leave out void payments.
pub data PaymentIndexes {
  is_from_buyer: store.Index<Bool>,
  sale: store.Index<Text>,
  paid_out: store.Index<Text>,
  line: store.Index<(Text, Text)>,
}

pub PaymentIndexes is store.Indexes<Text, Private<Payment>> {
  fn add_keys(edit self, _id: Text, stored: Private<Payment>) {
    spec saved = stored.read_for_index(old @sale)
    claim every key: Bool {
      @is_from_buyer.has(key)
        == ((old @is_from_buyer).has(key) or key == (saved.transfer is :from_buyer(_, _)))
    }

    claim every id: Text { @sale.has(id) == ((old @sale).has(id) or saved.is_for(id)) }
    claim every id: Text {
      @paid_out.has(id) == ((old @paid_out).has(id) or saved.pays_out(id))
    }

    claim every id: Text {
      every maker: Text {
        @line.has((id, maker))
          == ((old @line).has((id, maker)) or saved.paid_to(maker, id) is not none)
      }
    }

    payment = stored.read_for_index(@sale)
    @is_from_buyer.add(payment.transfer is :from_buyer(_, _))
    match payment.transfer {
      :from_buyer(offer_id, _) => @sale.add(offer_id)
      :to_maker(maker_id, by_sale) => {
        for offer_id, _ in by_sale {
          invariant every id: Text {
            @sale.has(id) == ((old @sale).has(id) or (by_sale.has(id) and not _rest.has(id)))
          }

          invariant every id: Text {
            is_added = payment.pays_out(id) and not _rest.has(id)
            @paid_out.has(id) == ((old @paid_out).has(id) or is_added) and every maker: Text {
              @line.has((id, maker))
                == ((old @line).has((id, maker)) or (is_added and maker == maker_id))
            }
          }

          @sale.add(offer_id)
          if payment.voided is not none { continue }
          @paid_out.add(offer_id)
          @line.add_unique((offer_id, maker_id))
        }
      }
    }
  }
}
