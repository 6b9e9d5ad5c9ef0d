# Notes

## Open questions about the spec
- **What if an override's device is absent at the next boot?** The spec says both that an override is handed out at exactly one request, and that an order lists only present devices. Here the next request always uses it up. The reply names it as not applied, the order leaves it out, and the machine's page says so. If it waited instead, it could reimage a machine weeks later, when somebody happens to plug in a stick.
- **Where does an entry's fallback go in "policy order"?** Here it takes the absent device's place. So without a stick, `usb else disk`, `network`, `disk` gives disk and then network.
- **What if the machine's declared fallback is absent too?** It's still the answer, since the spec rules out an empty list. That's the only time an order has a device that wasn't reported.

## Rules that must always hold
1. An override is handed out at exactly one boot request, even if several arrive at once. It's gone afterward, whether that boot succeeds, fails or never reports back.
2. An override is never lost on the way: it stays pending until its machine asks or a technician cancels it.
3. A boot order has only devices that the machine reported present, in policy order after any override, and none twice.
4. A machine is never left with nothing to boot. If no listed device is present, the answer is its declared fallback.
5. Only a machine's own key can fetch or consume its override, or report on its boots.
6. Only a signed-in technician can see the pages, edit a policy or set an override.
