// Chooses crops for news photos.

pub module

import ./src/rect
import ./src/rules

pub type Rect = rect.Rect
pub type Shape = rules.Shape
pub type Protection = rules.Protection
pub type Mark = rules.Mark
