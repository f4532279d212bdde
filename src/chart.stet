// Decides what goes where. Positions are in pixels from the top left corner of the plot.
import ./trail { Trail }
import ./view { View }

pub data Chart { trail: Trail, view: View }

pub fn lay_out(trail: Trail) -> Chart { Chart { trail, view: View.of(trail) } }
