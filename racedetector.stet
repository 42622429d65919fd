// Finds data races among the threads of a simulated machine.
//
// Tell a Detector of each access, fence, lock, start, join and free, in the order that the machine
// performs them, and then read its races. An event that no machine could produce fails with a
// Refusal, and changes nothing.

pub module

import ./core/detector
import ./core/findings
import ./core/refusal
import ./core/relay
import ./core/threads

// Its calls, and the claims about them, are in core/detector.stet.
pub type Detector = detector.Detector

// The number of a word. If the machine addresses bytes, divide an address by the size of a word.
pub type Word = findings.Word

// Any number that tells an instruction from the others, such as its address.
pub type Instruction = findings.Instruction

// Any number that tells a lock from the others, such as its address.
pub type Lock = findings.Lock

// What an atomic access or a fence orders: `relaxed`, `acquire`, `release` or `both`.
pub type Ordering = relay.Ordering

pub type Thread = threads.Thread
pub type Kind = findings.Kind
pub type Access = findings.Access
pub type Race = findings.Race
pub type Refusal = refusal.Refusal

// The thread that's running when a detector is made. Its number is 0.
pub const main_thread: Thread = threads.main_thread
