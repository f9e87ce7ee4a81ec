// Distances and rates are exact decimals, so that rounding never decides who gets fiber. A form
// shows the message that follows each `where`.

pub type Hundredths = Decimal(2)

// A point on a road, counted from its mile 0, or the length between two such points.
pub type Miles = Hundredths where 0 <= it <= 100

// How far along its road a farm or a corner is. One at mile 0 would need no new cable.
pub type Distance = Hundredths where 0.01 <= it <= 100, "Enter a distance from 0.01 to 100 miles."

// The signups that each mile of cable needs.
pub type Rate = Hundredths where 0.01 <= it <= 100, "Enter a rate from 0.01 to 100 signups a mile."
