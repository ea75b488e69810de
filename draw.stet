// The draw that breaks ties. A lower ticket wins.
//
// A ticket is the start of a SHA-256 hash, so it doesn't depend on who else signed up or when, and
// anyone can work it out again. Changing these texts would change the result of every past draw.

import sha256

// An applicant has the same ticket at every workshop, as if they had drawn one number from a hat.
pub fn applicant_ticket(seed: u64, applicant: Int) -> u64 {
  ticket_for("{seed} applicant {applicant}")
}

// Orders the workshops that an applicant ranked equally. Each applicant has their own draw, so that
// the undecided don't all go to the same workshop.
pub fn workshop_ticket(seed: u64, applicant: Int, workshop: Int) -> u64 {
  ticket_for("{seed} applicant {applicant} workshop {workshop}")
}

fn ticket_for(text: Str) -> u64 {
  sha256.sha256(text).be64(0) else panic("a digest has 32 bytes")
}
