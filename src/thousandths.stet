// Truths, detections and scores all give their numbers to three places.
pub type Thousandths = Decimal(3)
