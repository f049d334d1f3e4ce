// How an input file is refused, whether as it's read or as the pay is worked out.

// Each problem is a message for the user, which main puts after the file's name.
pub data Invalid { problems: List<Text> }
