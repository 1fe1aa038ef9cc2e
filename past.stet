// What a copy brings to a leg of its run from the legs before.

internal data Past<e> { tries: Size = 0 }
