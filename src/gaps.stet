// The gaps beside the codes that have been read, where a bottle that was labeled twice shows its
// second label.
import ./codes { Code }
import ./runs { Stretch }
import ./symbology { smallest_code }

pub type Gaps { from: Size, to: Size, codes: [Code] }

// Each part of a stretch that has room for a code, beside its `codes`. Those are in order from the
// left.
pub inline fn beside(codes: [Code], stretch: Stretch) -> Gaps {
  Gaps { from: stretch.from, to: stretch.to, codes }
}

pub Gaps is Iterator {
  inline fn next(edit self) -> Stretch? {
    while not @codes.is_empty() {
      gap = Stretch { from: @from, to: @codes[0].from }
      (@from, @codes) = (@codes[0].to, @codes[1..])
      if has_room(gap) { return gap }
    }

    last = Stretch { from: replace(edit @from, @to), to: @to }
    if has_room(last) { last } else { none }
  }
}

inline fn has_room(gap: Stretch) -> Bool { gap.to - gap.from >= smallest_code }
