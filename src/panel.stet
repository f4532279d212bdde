// What's drawn in one frame.
import ./strokes { Stroke }
import ./view { View }

pub data Panel { view: View, strokes: List<Stroke> }
