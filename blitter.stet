// Copies rectangles between surfaces of different pixel depths and orientations.

pub module
