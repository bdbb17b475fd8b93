// What's audited, and how strictly.
import ./contests { Contests }
import ./names { Name }
import ./risk { DrawLimit, RiskLimit }

pub data Terms { name: Name, risk_limit: RiskLimit, draw_limit: DrawLimit, contests: Contests }
