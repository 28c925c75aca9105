// What a scene knows of one of the game's objects.
import extra/space { Bounds, Mat4 }

// `placement` takes the box to the world. `mask` has a bit for each of the object's layers.
pub data Object { box: Bounds<F32>, placement: Mat4<F32>?, mask: u32 }

pub const all_layers: u32 = 0xffff_ffff
