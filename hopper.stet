// What the controller knows about each hopper in the ring.

// The search can double in time and memory with every two hoppers, and has to fit in a cycle.
export const max_hoppers = 40

pub data Hopper {
  // What the scale reads, in milligrams. Zero or less means that the hopper is empty.
  weight_mg: i32,
  // How long the load has been in the hopper, in milliseconds.
  waited_ms: u32,
  is_in_service: Bool,
}

pub fn Hopper.is_ready(self) -> Bool { @is_in_service and @weight_mg > 0 }
