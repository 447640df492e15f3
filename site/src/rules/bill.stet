// What a festival costs, in whole pounds.
import ./wear { Wear, rutting_wear }

const wear_per_pound = 1000
const refund_per_stage = 50

pub data Bill { ruts: Int = 0, hire: Int = 0, refunds: Int = 0 }

pub fn Bill.new(wear: Wear, seconds: Int, closed_by_hand: Size) -> Bill {
  // The prices are the README's, and are written out so that a slip in a constant is caught.
  spec beyond = wear.cells.values().sum(worn => if worn > 20_000 { worn - 20_000 } else { 0 })
  claim result.ruts * 1000 <= beyond < (result.ruts + 1) * 1000
  claim result.hire == seconds and result.refunds == closed_by_hand * 50

  // Sound ground never makes up for a rut, and is never charged for.
  claim result.ruts >= 0
  claim if (every _, worn in wear.cells { worn < 20_000 }) { result.ruts == 0 }

  Bill {
    ruts: wear.cells.values().sum(worn => max(Int(worn) - rutting_wear, 0)) / wear_per_pound,
    hire: seconds,
    refunds: closed_by_hand * refund_per_stage,
  }
}

pub fn Bill.total(self) -> Int { @ruts + @hire + @refunds }
