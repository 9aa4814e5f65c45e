import json { Json }
import ./text { Name }
import ./tracking/period { Period }

const longest_storm = 31 * 24h

pub type StormPeriod = Period where it.to - it.from <= longest_storm, "can't be over 31 days"

// The period includes the plowing after the snow has stopped.
pub data Storm is Json { name: Name, period: StormPeriod }
