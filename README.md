# Mine Production Measures

An HTTP service where a copper mine defines its own shift figures and how each combines.
