import ../geology/dial { Kind }

// A thumbnail of what a kind of event does to the beds.
pub view Glyph(kind: Kind) {
  <svg class="thumbnail" viewBox="0 0 30 20" aria-hidden="true">
    <path d={beds(kind)}/>
    <path class="cause" d={cause(kind)}/>
  </svg>
}

table beds(kind: Kind) -> Str {
  :tilt    => "M2 9L28 2M2 19L28 12"
  :fold    => "M2 8Q8-2 15 5T28 3M2 18Q8 8 15 15T28 13"
  :fault   => "M2 4H10M2 10H13M16 10H28M19 16H28"
  :erosion => "M3 19L10 10M12 19L19 10M21 19L28 10"
  :flood   => "M3 19L7 14M12 19L16 14M21 19L25 14"
  :dike    => "M2 5H13M2 10H11M2 15H10M21 5H28M20 10H28M18 15H28"
}

table cause(kind: Kind) -> Str {
  :tilt    => "M2 14L28 7"
  :fold    => "M2 13Q8 3 15 10T28 8"
  :fault   => "M10 1L19 19"
  :erosion => "M2 7Q5 4 9 7T15 7T22 7T28 7"
  :flood   => "M2 2H28M2 6H28M2 10H28"
  :dike    => "M17 1L13 19H14.5L18.5 1Z"
}
