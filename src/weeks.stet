// What a sender may know of its own mail from one week.
//
// It has nothing about complaints. A sender can mail one person and its own accounts, so any count
// of them would name a recipient. Rounding or blurring it only makes the sender try a few times.
import server/store

pub data Week { delivered: Size = 0, bad_addresses: Size = 0 }

pub Week is store.Row { removed = ["complaints", "blur", "closes_on"] }
