// A mistake in the catalog or in what the buyer asked for, in words for the user.
pub data BadInput { message: Text }
