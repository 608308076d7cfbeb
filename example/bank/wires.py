import logging

log = logging.getLogger("bank")


def send_wire(gateway, reference, amount, payee):
    log.info("Sending wire %s for %.2f to %s", reference, amount, payee)
    if amount > 10_000:
        log.warning(f"Wire {reference} needs a second approval")
    for attempt in range(1, 3):
        try:
            gateway.send(reference)
        except TimeoutError as error:
            log.error("Gateway timed out on attempt %d: %s", attempt, error)
        else:
            log.info("Settled %s", reference)
            return
    log.critical("Gave up on wire %s", reference)
