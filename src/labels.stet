// Numbers of either width. A vector holds twice as many if they fit in 16 bits, as a novel's do.
import masks

// The number of a column, a strand or a kind of sentence.
pub trait Label: Plain + Ordered {
  of(value: Size) -> Self
  highest() -> Self
  to_size(self) -> Size
  plus(self, offset: masks.Lane64) -> Self
    claim if @to_size() % 64 == 0 { result.to_size() == @to_size() + offset }
}

pub spec fn numbers<T: Label>(labels: [T]) -> List<Int> {
  labels.map(label => Int(label.to_size()))
}

pub u16 is Label {
  fn of(value: Size) -> u16 { u16(value) }
  fn highest() -> u16 { u16.max_value() }
  fn to_size(self) -> Size { self }
  fn plus(self, offset: masks.Lane64) -> u16 { self | u16(offset) }
}

pub u32 is Label {
  fn of(value: Size) -> u32 { u32(value) }
  fn highest() -> u32 { u32.max_value() }
  fn to_size(self) -> Size { self }
  fn plus(self, offset: masks.Lane64) -> u32 { self | u32(offset) }
}
