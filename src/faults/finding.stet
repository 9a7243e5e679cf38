// A fault, with what a mechanic needs to know about where it was found.
pub module

import ./detector { Fault }
import ./limit { Limit }

pub data Finding { vehicle: Text, signal: Text, unit: Text?, limit: Limit, fault: Fault }
