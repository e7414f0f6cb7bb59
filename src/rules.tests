const face = Rect.at(10, 10, 10, 10)

fn forbids(protection: Protection, crop: Rect) -> Bool {
  Mark { box: face, protection }.forbids(crop)
}

test forbids {
  :essential, face                   => false
  :essential, Rect.at(0, 0, 30, 30)  => false
  :essential, Rect.at(11, 0, 30, 30) => true
  :essential, Rect.at(0, 0, 30, 19)  => true
  :essential, Rect.at(20, 0, 30, 30) => true
  :wanted, face                      => false
  :wanted, Rect.at(20, 0, 30, 30)    => false
  :wanted, Rect.at(19, 19, 30, 30)   => true
  :uncut, face                       => false
  :uncut, Rect.at(20, 0, 30, 30)     => false  // It only touches the box.
  :uncut, Rect.at(0, 0, 30, 10)      => false
  :uncut, Rect.at(19, 19, 30, 30)    => true  // It takes one pixel of a corner.
  :uncut, Rect.at(12, 12, 4, 4)      => true  // It's inside the box.
  :uncut, Rect.at(0, 12, 30, 4)      => true  // It crosses the box, and has none of its corners.
}
