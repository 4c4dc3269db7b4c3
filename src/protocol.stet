// The nodes, and what they say to each other and to partners.
import ./accounts { Event }
import ./lanes { Lane }
import ./policy { Millis, Policy, Pool, Time }

// A partner's position in the scenario.
pub type PartnerId = Size

// Each pool's workers are numbered from 1.
pub data WorkerId { pool: Pool, number: Int }

// Partners are dealt out in turn, so each has one worker in each pool, which every node can work
// out for itself.
pub fn home(partner: PartnerId, pool: Pool, policy: Policy) -> WorkerId {
  claim result.pool == pool

  WorkerId { pool, number: partner % policy.workers(pool) + 1 }
}

// One attempt to notify a partner of an event.
pub data Call {
  partner: PartnerId,
  event: Event,
  attempt: Size,
  lane: Lane,
  started: Time,
  timeout_ms: Millis,
}

pub fn Call.deadline(self) -> Time { @started + @timeout_ms }
