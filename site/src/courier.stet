// The page's state: which parcel is in hand, and how its suitcase is set.
import ./parcels { Parcel }
import ./plan { Plan, Setting }

pub var parcel = Parcel.marmalade
pub live chart = parcels.chart(@parcel)

var drafts = Map<Parcel, Plan>()
pub live plan: Plan = @drafts.get(@parcel) else parcels.first_plan(@parcel)

pub fn adopt(chosen: Plan) { @drafts[@parcel] = chosen }

pub fn set(setting: Setting, value: Int) { adopt(@plan.changed(setting, value, @chart.last_day)) }

pub fn delay(days: Int) { adopt(@plan.delayed(days, @chart.last_day)) }
