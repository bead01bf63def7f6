// A copy of one of the world's fields, for loops on the GPU to read.
import gpu
import ../grid { Field, side }

pub type GpuField { values: gpu.Buffer<F32> }

pub fn GpuField.new(field: Field) -> GpuField { GpuField { values: gpu.Buffer.of(field) } }

// Past an edge, this reads the nearest cell inside.
pub inline fn GpuField.at(self, x: Int, y: Int) -> F32 {
  @values.items()[y.clamp(0, side - 1) * side + x.clamp(0, side - 1)]
}
