// How one person is shown to the others.
import fields

// `number` counts from 0 in the order that they were invited, and picks their color.
pub data Drummer { key id: Text, name: Text, number: Int }

pub Drummer is fields.Fields
