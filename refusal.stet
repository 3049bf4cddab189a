// The reasons why a request has no route.
import ./cell { Cell }

pub type Refusal =
  | no_cells
  | disconnected(Cell, Cell)  // No steps lead from one of these to the other.

Refusal is Shown {
  fn text(self) -> Text {
    match self {
      :no_cells => "the region has no cells"
      :disconnected(a, b) => "there's no way from {a} to {b}"
    }
  }
}
