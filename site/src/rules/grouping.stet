// Which campaign each submission belongs to. Whatever the matching proposes, a Grouping keeps the
// rules that are claimed here.
import ./submission { Stance, Submission }

// It takes this many different people to make a campaign.
pub const fewest_senders = 3

pub type Grouping {
  pub readonly submissions: List<Submission>,

  // For each submission, this is its campaign's place in `stances`, or none if it stands alone.
  pub readonly campaign_of: List<Size?>,
  pub readonly stances: List<Stance>,
}
  claim @campaign_of.size == @submissions.size
  // Everyone in a campaign stated that campaign's stance.
  claim every row in 0..@submissions.size {
    if @campaign_of[row] is some(campaign) {
      0 <= campaign < @stances.size and @stances[campaign] == @submissions[row].stance
    }
  }

// A campaign that the matching proposes. `rows` are places in the list of submissions.
pub data Proposal { stance: Stance, rows: List<Int> }

// Puts each submission in the first campaign that asks for it and shares its stance.
pub fn Grouping.new(take submissions: List<Submission>, proposals: [Proposal]) -> Grouping {
  // No submission is discarded, changed or moved.
  claim identical(result.submissions, old submissions)
  claim result.stances.size == proposals.size

  // A submission stands alone just if no campaign of its stance asks for it.
  claim every row, home in result.campaign_of {
    if home is some(campaign) {
      proposals[campaign].rows.has(row)
    } else {
      every proposal in proposals {
        not (proposal.stance == result.submissions[row].stance and proposal.rows.has(row))
      }
    }
  }

  var campaign_of = List<Size?>.filled(submissions.size, none)
  for campaign, proposal in proposals {
    for row in proposal.rows {
      if submissions[row].stance == proposal.stance and campaign_of[row] is none {
        campaign_of[row] = campaign
      }
    }
  }

  Grouping { submissions, campaign_of, stances: proposals.map(proposal => proposal.stance) }
}

// Returns the rows in a campaign, or for none, those that stand alone.
pub fn Grouping.members(self, campaign: Size?) -> List<Int> {
  claim every row in result {
    0 <= row < @submissions.size and @campaign_of[row] == campaign
  }

  claim every row in 0..@submissions.size {
    if @campaign_of[row] == campaign { result.has(row) }
  }

  claim every at in 1..result.size { result[at - 1] < result[at] }
  claim result == @rows_in(campaign)

  var rows = List<Int>()
  for row, home in @campaign_of {
    if home == campaign { rows.push(row) }
  }

  rows
}

// This is `members`, for claims.
pub spec fn Grouping.rows_in(self, campaign: Size?) -> [Int] {
  range_list(0, @submissions.size).filter(row => @campaign_of[row] == campaign)
}

// Every submission belongs to exactly one campaign or stands alone.
pub proof fn has_one_home(grouping: Grouping, row: Int, campaign: Size?) {
  require 0 <= row < grouping.submissions.size
  claim grouping.members(campaign).has(row) == (campaign == grouping.campaign_of[row])
}

// A supporter is never counted into an objector's campaign, or the other way round.
pub proof fn keeps_opposites_apart(grouping: Grouping, campaign: Int, a: Int, b: Int) {
  require grouping.members(campaign).has(a) and grouping.members(campaign).has(b)
  claim not (grouping.submissions[a].stance == :support
    and grouping.submissions[b].stance == :oppose)
}
