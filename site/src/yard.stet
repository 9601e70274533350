// The building that's being worked on, and its frame.
import ./frame { Beam, Frame }
import ./plans { Plan }

pub var plan = Plan.woodshed
pub var laid = Frame.of(plans.pile_for(:woodshed), Plan.woodshed.head_start())

pub fn lay(beam: Beam) { @laid.lay(beam) }
pub fn take_down(beam: Beam) { @laid.take_down(beam) }
