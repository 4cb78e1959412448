// Where everything stands on the Practice plan now, whether it's whole or being unrolled.
import ../drawing/plan { Backdrop, Plan }
import ./desk
import ./practice
import ./screen

pub live backdrop = Backdrop(desk.room.outline, screen.enlargement)
pub live current_plan = Plan(@backdrop, desk.sheet, desk.review, practice.is_comparing)
