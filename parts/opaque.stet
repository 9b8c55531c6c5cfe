// The types that the walk copies without a look inside.

part of priorities

// A type that holds no priorities, and so isn't looked into.
pub trait Opaque {}

Bool is Opaque
Char is Opaque
Int is Opaque
i8 is Opaque
i16 is Opaque
i32 is Opaque
i128 is Opaque
u16 is Opaque
u32 is Opaque
u64 is Opaque
F32 is Opaque
F64 is Opaque
Str is Opaque
Text is Opaque
Literal is Opaque
Path is Opaque
Url is Opaque
Duration is Opaque
Moment is Opaque
MonotonicTime is Opaque
time.Timestamp is Opaque

every Decimal is Opaque {}
every Index is Opaque {}
