// A railway interlocking to simulate on your own track plan. This is all that another project sees.
pub module

import ./src/event
import ./src/explain
import ./src/interlocking
import ./src/lock
import ./src/plan
import ./src/route

pub type Interlocking = interlocking.Interlocking

pub type Plan = plan.Plan
pub type PlanError = plan.PlanError
pub type Delay = plan.Delay
pub type Signal = plan.Signal
pub type Switch = plan.Switch

pub type Route = route.Route
pub type RouteName = route.RouteName
pub type NoRoute = route.NoRoute
pub type Step = route.Step
pub type Setting = route.Setting
pub type Position = route.Position

pub type Lock = lock.Lock
pub type Phase = lock.Phase
pub type Overlap = lock.Overlap
pub type Detection = lock.Detection
pub type Report = lock.Report
pub type Elapsed = lock.Elapsed

pub type Event = event.Event
pub type Change = event.Change
pub type Fault = event.Fault
pub type Refusal = event.Refusal

// These word a response as the command does.
pub fn explain_event(happened: Event) -> Text { explain.event(happened) }
pub fn explain_refusal(reason: Refusal) -> Text { explain.refusal(reason) }
