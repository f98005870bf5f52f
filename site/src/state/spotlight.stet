// What's being pointed at in the key, which the map lights up.
import ../rules/key { Lead }

pub var lit: Lead? = none

pub fn shine_on(lead: Lead) { @lit = lead }
pub fn switch_off() { @lit = none }
