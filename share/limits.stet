// Limits that both the server and the page go by.

// The most meals in one household's order for an evening.
pub const most_meals = 30

// The most meals in one gift.
pub const most_gift_meals = 500
