// The document that many scenes start from.
import ../share/wording { ParagraphText }
import ./team { Team, reviewed_by_bo }

pub const scope: ParagraphText = "This policy covers staff travel."
pub const train: ParagraphText = "Go by train where you can."
pub const hotels: ParagraphText = "Hotels may cost up to $120 a night."
pub const dearer_hotels: ParagraphText = "Hotels may cost up to $180 a night."
pub const alcohol: ParagraphText = "Alcohol is never reimbursed."
pub const claims: ParagraphText = "Submit claims within 30 days."

// Bo is the only reviewer of its five paragraphs, whose ids are 1 to 5.
pub fn unread_policy() -> Team { reviewed_by_bo([scope, train, hotels, alcohol, claims]) }

pub fn approved_policy() -> Team {
  team = unread_policy()
  team.approve_everything()
  team
}
