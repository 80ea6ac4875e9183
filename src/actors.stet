// One actor: when they arrive, and what they're wearing.
import server/store
import ./outfits { Outfit }

pub type Actor { pub readonly call_time: Moment? = none, pub readonly outfit: Outfit = Outfit() }

pub Actor is store.Row

pub fn Actor.new() -> Actor { Actor {} }

// An actor who has no call time is already here.
pub fn Actor.call_at(edit self, time: Moment?) { @call_time = time }
