// Shares a kosher caterer's equipment among events. This is all that other projects can import.
//
// Pass a Kitchen to make_plan, and read the Plan. carry_forward also gives the stock at a later
// moment, and the kitchen for the next plan. demo/one_oven.stet is a whole example.
pub module

import zone { Zone }
import ./src/calendar
import ./src/handover
import ./src/kitchen
import ./src/pieces
import ./src/plan
import ./src/planner
import ./src/rules
import ./src/span
import ./src/stock

// What a plan is made from.
pub type Kitchen = kitchen.Kitchen
pub type Supervisor = kitchen.Supervisor
pub type WeeklyShift = calendar.WeeklyShift
pub type Lot = kitchen.Lot
pub type Difference = kitchen.Difference
pub type Source = kitchen.Source
pub type Event = kitchen.Event
pub type Need = kitchen.Need
pub type Problem = kitchen.Problem
pub type Span = span.Span

// The supervisor's rules.
pub type Rules = rules.Rules
pub type PermittedUse = rules.PermittedUse
pub type Procedure = rules.Procedure
pub type Status = rules.Status
pub type Food = rules.Food
pub type Quantity = rules.Quantity
pub type Wait = rules.Wait
pub type WorkTime = rules.WorkTime
pub type DayOff = calendar.DayOff
pub type Day = calendar.Day
pub type Weekday = calendar.Weekday

// What comes back.
pub type Plan = plan.Plan
pub type EquipmentList = plan.EquipmentList
pub type Item = plan.Item
pub type Task = plan.Task
pub type Selection = plan.Selection
pub type Pieces = pieces.Pieces
pub type Shortage = plan.Shortage
pub type Handover = handover.Handover
pub type Stock = stock.Stock
pub type StockLine = stock.StockLine
pub type StockState = stock.StockState
pub type OwnedState = stock.OwnedState

// Fails if the kitchen isn't valid. A shortage is part of the plan.
pub fn make_plan(kitchen: Kitchen) -> Plan fails Problem {
  claim same as planner.make_plan  // So all that's proved there holds here.

  planner.make_plan(kitchen)
}

// The same plan as make_plan's, with what it leaves once the events and tasks that begin before
// `as_of` are carried out. Fails if the kitchen isn't valid, or starts after that.
pub fn carry_forward(kitchen: Kitchen, as_of: Moment) -> Handover fails Problem {
  claim same as handover.carry_forward

  handover.carry_forward(kitchen, as_of)
}

// The times of no work from start to end, for a kitchen's rules. It's none if they touch the first
// or the last day that a Date can hold.
pub fn no_work(local: Zone, days_off: [DayOff], start: Moment, end: Moment) -> List<Span>? {
  calendar.no_work(local, days_off, start, end)
}

// A supervisor's weekly hours from start to end, as spans of time. It's none if they touch the
// first or the last day that a Date can hold.
pub fn weekly_hours(local: Zone, shifts: [WeeklyShift], start: Moment, end: Moment) -> List<Span>? {
  calendar.weekly_hours(local, shifts, start, end)
}
