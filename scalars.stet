// The values that a probe can read, and the types that store them.

import ./layouts { PointerWidth, Type, Width }

// A value's case comes from the type that the probe expects, whatever the running version stores.
pub type Reading =
  | signed(Int)
  | unsigned(u64)
  | float(F64)
  | pointer(u64)
  | absent        // The field is optional, and the running version doesn't have it.
  | cannot_fit    // The expected type can't hold the stored value exactly.
  | null_pointer  // A pointer on the way to the field is null.
  | unreadable    // The field, or a pointer on the way to it, is outside the memory.

Reading is Shown {
  fn text(self) -> Text {
    match self {
      :signed(n) => "{n}"
      :unsigned(n) => "{n}"
      :float(x) => "{x}"
      :pointer(address) => "0x{address.hex(1)}"
      :absent => "absent"
      :cannot_fit => "cannot fit"
      :null_pointer => "behind a null pointer"
      :unreadable => "unreadable"
    }
  }
}

// A type that can be loaded in one piece.
pub type Scalar = signed(Width) | unsigned(Width) | float32 | float64 | pointer(PointerWidth)

pub type Kind = integer | float | pointer

pub fn scalar_of(type: Type, pointer_width: PointerWidth) -> Scalar? {
  match type {
    :signed(width) => :signed(width)
    :unsigned(width) => :unsigned(width)
    :float32 => :float32
    :float64 => :float64
    :pointer(_) | :opaque_pointer => :pointer(pointer_width)
    :array(_, _) | :record(_) => none
  }
}

internal fn Scalar.kind(self) -> Kind {
  match self {
    :signed(_) | :unsigned(_) => :integer
    :float32 | :float64 => :float
    :pointer(_) => :pointer
  }
}

internal fn Scalar.width(self) -> Width {
  match self {
    :signed(width) | :unsigned(width) => width
    :pointer(width) => width
    :float32 => 32
    :float64 => 64
  }
}

// The range of an integer or a pointer.
internal fn Scalar.lowest(self) -> i128 {
  if self is :signed(width) { -(i128(1) << (width - 1)) } else { 0 }
}

internal fn Scalar.highest(self) -> i128 {
  if self is :signed(width) { (i128(1) << (width - 1)) - 1 } else { (i128(1) << @width()) - 1 }
}
