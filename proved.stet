// Lists the laws behind each rule in NOTES.md, and has them all proved. A law is a function that
// makes several calls as a simulator would, and none is built into the library. The claims on
// single calls are in ascent.stet.
//
// Two rules need no law. "Bad input" is claimed on each call that can refuse. "Asking" holds
// because those calls take `self` without `edit`, and a copy shares nothing with its original.

// "Safe stops", with the claims on Diver.plan and Diver.slate.
import ./laws/stops

// "The slate", with the claims on Diver.slate for its whole minutes.
import ./laws/slates

// "Fast-forwarding".
import ./laws/fast_forward

// "Repeat dives".
import ./laws/repeat_dives

// "The ceiling", with the claims on Diver.ceiling for its depth and its row.
import ./laws/ceilings

// "The record", with the claims on Diver.move_to, Diver.stay and Diver.ascend_to.
import ./laws/record

// "The time left".
import ./laws/time_left

// "The break".
import ./laws/breaks
